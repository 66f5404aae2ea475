// The bar along the top, and the dialogs that it opens.
import icons { Icon }
import widgets/toasts
import ../state/address
import ../state/copying { Copier }
import ../state/game
import ../state/hand
import ./gallery { Gallery }
import ./help { Help }
import ./uncopied { Uncopied }
import ./workshop { Workshop }

type Dialog = levels | workshop | help | uncopied(link: Text)

pub view Masthead() {
  var open: Dialog? = none

  action share() {
    restart if running

    hand.cancel()
    link = address.link_to_arrangement()
    if await Copier.write(link) is :copied {
      toasts.show("Link to this arrangement copied", kind: :success, duration: 2s)
    } else {
      @open = :uncopied(link)
    }
  }

  <header>
    <h1><img src="/icon.svg" alt=""/>"Build the Bell Curve"</h1>
    <nav>
      <NavButton label="Share arrangement" is_disabled={not game.can_share} on.press={share()}>
        <Icon name={icons.share_2}/>
      </NavButton>
      <NavButton label="Levels" on.press={@open = :levels}>
        <Icon name={icons.layout_grid}/>
      </NavButton>
      <NavButton label="Workshop" on.press={@open = :workshop}>
        <Icon name={icons.pencil_ruler}/>
      </NavButton>
      <NavButton label="How to play" on.press={@open = :help}>
        <Icon name={icons.circle_question_mark}/>
      </NavButton>
    </nav>
  </header>
  match @open {
    none => {}
    some(:levels) => <Gallery on.close={@open = none}/>
    some(:workshop) => <Workshop on.close={@open = none}/>
    some(:help) => <Help on.close={@open = none}/>
    some(:uncopied(link)) => <Uncopied link={link} on.close={@open = none}/>
  }
}

view NavButton(label: Str, is_disabled: Bool = false, on.press, children: view()) {
  <button class="ghost" aria-label={label} disabled={is_disabled} on.click={on.press()}>
    children()<span>{label}</span>
  </button>
}
