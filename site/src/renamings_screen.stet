// Every change to anyone's name.
import ../../src/renamings
import ./layout { Shell }
import ./renaming_list { RenamingList }

view RenamingsScreen() at "/renamings" in Shell {
  live newest_first = await Server.renamings.list()

  <title>"Renamings"</title>
  <header>
    <hgroup>
      <h1>"Renamings"</h1>
      <p>"The log shows the names that people go by today. This is how those have changed."</p>
    </hgroup>
  </header>
  if @newest_first.is_empty() {
    <p class="empty">"No renaming has been recorded."</p>
  } else {
    <RenamingList renamings={@newest_first}/>
  }
}
