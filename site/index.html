<!doctype html>
<html lang="en">
<head>
  <meta charset="utf-8">
  <meta name="viewport" content="width=device-width, initial-scale=1">
  <meta name="description" content="A puzzle of glued beads. Fit the clusters into the frame, dissolve the glue, and pour an exact shape.">
  <meta name="theme-color" content="#0d1726">
  <title>Build the Bell Curve</title>
  <link rel="icon" href="/icon.svg" type="image/svg+xml">
  %SCRIPTS%
  %STYLES%
</head>
<body></body>
</html>
