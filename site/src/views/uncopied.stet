// A link that the browser wouldn't copy, to be copied by hand.
import browser
import ./sheet { Sheet }

pub view Uncopied(link: Str, on.close) {
  <Sheet
    title="Share arrangement"
    subtitle="This browser wouldn't copy the link, so copy it from here."
    on.close={on.close()}
  >
    <textarea
      aria-label="Link"
      readonly
      autofocus
      value={link}
      on.mount={element.select()}
    ></textarea>
  </Sheet>
}
