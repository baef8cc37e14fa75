// Entries from the log, each with its time.
import locale
import ../../share/boards { Names }
import ../../share/changes { Entry }
import ../../share/frames { Frame }
import ../../share/words

pub view LogList(entries: [Entry], frame: Frame, names: Names) {
  <ol class="log-list">
    for position, entry in entries key position {
      <li class.condemned={entry.action is :condemn(_, _)}>
        <span>{words.sentence(frame, names, entry)}</span>
        " "
        <time>{locale.date_time(entry.stamp.at, :month_and_day)}</time>
      </li>
    }
  </ol>
  if entries.is_empty() { <p class="muted">"Nothing has been recorded."</p> }
}
