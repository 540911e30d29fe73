// Changes to people's names, in the order given.
import locale
import ../../src/renamings { ShownRenaming }
import ./parts { PersonLink }

pub view RenamingList(renamings: List<ShownRenaming>) {
  <ol class="timeline renamings">
    for it in renamings {
      <li>
        <p class="deed">"{it.author.name} renamed {it.was} to {it.becomes}"</p>
        <small class="muted">
          "{locale.date_time(it.at)} · Now called "<PersonLink person={it.person}/>
        </small>
      </li>
    }
  </ol>
}
