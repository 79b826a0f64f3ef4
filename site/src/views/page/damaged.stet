// What's shown in place of a belt whose link can't be opened.
import icons { Icon }
import ../../state/chest
import ./masthead { Masthead }

pub view Damaged() {
  <div>
    <Masthead/>
    <main class="panel">
      <Icon name={icons.unlink}/>
      <h2>"This link is damaged."</h2>
      <p class="muted">"Part of it may have been lost on the way. Ask for it to be sent again."</p>
      <a class="button primary" href={chest.link_to_next(:bookmark)}>"Go to the numbered belts"</a>
    </main>
  </div>
}
