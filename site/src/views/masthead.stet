// The bar along the top, and the dialogs that it opens.
import icons { Icon }
import ./gallery { Gallery }

type Dialog = levels

pub view Masthead() {
  var open: Dialog? = none

  <header>
    <h1><img src="/icon.svg" alt=""/>"Build the Bell Curve"</h1>
    <nav>
      <NavButton label="Levels" on.press={@open = :levels}>
        <Icon name={icons.layout_grid}/>
      </NavButton>
    </nav>
  </header>
  match @open {
    none => {}
    some(:levels) => <Gallery on.close={@open = none}/>
  }
}

view NavButton(label: Str, on.press, children: view()) {
  <button class="ghost" aria-label={label} on.click={on.press()}>
    children()<span>{label}</span>
  </button>
}
