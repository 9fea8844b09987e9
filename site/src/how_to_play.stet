// The dialog that explains the game, and lists its keys.
import icons { Icon }
import widgets/dialog { Dialog }
import widgets/shortcuts
import ./keys

pub view HowToPlay(on.close) {
  <Dialog class="how-to-play" aria-label="How to play" on.close={on.close()}>
    <header>
      <h2>"How to play"</h2>
      <button class="icon ghost" aria-label="Close" on.click={on.close()}>
        <Icon name={icons.x}/>
      </button>
    </header>
    <p>
      <strong>"Listen."</strong>
      " The tune is a recording of one throw in this courtyard and this gale, so it can always be"
      " played. A railing with longer bars rings lower, and a harder hit rings brighter."
    </p>
    <p>
      <strong>"Throw."</strong>
      " Drag the arrow and let go, or press Escape to think again. The ball skims the ground, so aim"
      " at a railing’s colored foot. A line fades where it only passes behind the bars. The arrow is"
      " straight, but the ball bends the way the leaves blow. When you’re close, use the sliders."
    </p>
    <p>
      <strong>"Skip."</strong>
      " While your ball is in the air, Skip or S lands it at once, and plays any notes that are left"
      " in a quick run. The throw counts just as if you’d waited, and skipping isn’t help."
    </p>
    <p>
      <strong>"Compare."</strong>
      " Each place in the line-up is right, wrong, missing or extra, and your score is the share"
      " that are right."
    </p>
    <p>
      <strong>"Go back."</strong>
      " The notebook holds eight throws, and never drops the best or the three that you can pin."
      " Choose one to take up its aim and see its result. Replay plays the result that’s showing,"
      " with a blue ball. Neither counts as a throw or as help. The faint blue band on the ground is"
      " the best throw’s path."
    </p>
    <shortcuts.Sheet commands={keys.commands}/>
  </Dialog>
}
