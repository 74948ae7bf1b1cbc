// Who did what, with the newest first.
import avatar { Avatar }
import widgets/relative_time { RelativeTime }
import ../../share/direction { isolated }
import ../../src/timeline

pub view TimelineList(id: Text) {
  var before: Text? = none
  live found = Server.timeline.page(id, @before)

  page = @found else return

  <ol class="list timeline">
    for entry in page.entries {
      <li>
        <Avatar name={entry.actor}/>
        <div>
          <span class="deed">
            <b>{isolated(entry.actor)}</b>
            if entry.new_name is some(name) { " (now {isolated(name)})" }
            " {entry.deed}."
          </span>
          <small><RelativeTime at={entry.at} is_past={true}/></small>
        </div>
      </li>
    }
  </ol>
  <div class="row">
    if @before is not none { <button on.click={@before = none}>"Newest"</button> }
    if page.next is some(next) { <button on.click={@before = next}>"Older"</button> }
  </div>
}
