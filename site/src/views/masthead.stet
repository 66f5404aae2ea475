// The bar along the top, and the dialogs that it opens.
import icons { Icon }
import ./gallery { Gallery }
import ./help { Help }
import ./workshop { Workshop }

type Dialog = levels | workshop | help

pub view Masthead() {
  var open: Dialog? = none

  <header>
    <h1><img src="/icon.svg" alt=""/>"Build the Bell Curve"</h1>
    <nav>
      <NavButton label="Levels" on.press={@open = :levels}>
        <Icon name={icons.layout_grid}/>
      </NavButton>
      <NavButton label="Workshop" on.press={@open = :workshop}>
        <Icon name={icons.pencil_ruler}/>
      </NavButton>
      <NavButton label="How to play" on.press={@open = :help}>
        <Icon name={icons.circle_question_mark}/>
      </NavButton>
    </nav>
  </header>
  match @open {
    none => {}
    some(:levels) => <Gallery on.close={@open = none}/>
    some(:workshop) => <Workshop on.close={@open = none}/>
    some(:help) => <Help on.close={@open = none}/>
  }
}

view NavButton(label: Str, on.press, children: view()) {
  <button class="ghost" aria-label={label} on.click={on.press()}>
    children()<span>{label}</span>
  </button>
}
