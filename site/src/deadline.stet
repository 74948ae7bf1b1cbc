// When a turn's time runs out, by the reader's own clock.
import locale

pub view Deadline(at: Moment) {
  <span class="deadline">"Deadline: " <time datetime="{at}">{locale.date_time(at)}</time></span>
}
