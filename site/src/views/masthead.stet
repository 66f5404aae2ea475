// The bar along the top, and the dialogs that it opens.
import icons { Icon }
import ../state/copying
import ../state/dialogs
import ../state/game
import ./gallery { Gallery }
import ./help { Help }
import ./uncopied { Uncopied }
import ./workshop { Workshop }

pub view Masthead() {
  <header>
    <h1><img src="/icon.svg" alt=""/>"Build the Bell Curve"</h1>
    <nav>
      <NavButton
        label="Share arrangement"
        is_disabled={not game.can_share}
        on.press={copying.share_arrangement()}
      >
        <Icon name={icons.share_2}/>
      </NavButton>
      <NavButton label="Levels" on.press={dialogs.show(:levels)}>
        <Icon name={icons.layout_grid}/>
      </NavButton>
      <NavButton label="Workshop" on.press={dialogs.show(:workshop)}>
        <Icon name={icons.pencil_ruler}/>
      </NavButton>
      <NavButton label="How to play" on.press={dialogs.show(:help)}>
        <Icon name={icons.circle_question_mark}/>
      </NavButton>
    </nav>
  </header>
  match dialogs.open {
    none => {}
    some(:levels) => <Gallery on.close={dialogs.close()}/>
    some(:workshop) => <Workshop on.close={dialogs.close()}/>
    some(:help) => <Help on.close={dialogs.close()}/>
    some(:uncopied(link)) => <Uncopied link={link} on.close={dialogs.close()}/>
  }
}

view NavButton(label: Str, is_disabled: Bool = false, on.press, children: view()) {
  <button class="ghost" aria-label={label} disabled={is_disabled} on.click={on.press()}>
    children()<span>{label}</span>
  </button>
}
