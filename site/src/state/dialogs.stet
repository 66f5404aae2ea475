// The dialogs that the bar along the top opens, one at a time.

pub type Dialog = levels | workshop | help | uncopied(link: Text)

pub var open: Dialog? = none

pub fn show(take dialog: Dialog) { @open = dialog }

pub fn close() { @open = none }
