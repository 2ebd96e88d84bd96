// The gazette, with the newest day first.
import ../rules/gazette { Notice }
import ../state/desk
import ../state/finder

pub view Notices() {
  live newest_first = desk.current.notices.sorted_by(notice => -notice.day)

  if @newest_first.is_empty() {
    <p class="muted">
      "There's nothing to report yet. Every naming and renaming will be printed here."
    </p>
  }
  <ol>
    for i, notice in @newest_first key i row_height 84 { <Item notice={notice}/> }
  </ol>
}

view Item(notice: Notice) {
  <li>
    <span class="day">"Day {notice.day}"</span>
    <div>
      if desk.current.street(notice.street) is none {
        <span class="headline">{notice.event.headline()}</span>
      } else {
        <button class="plain headline" on.click={finder.find(notice.street)}>
          {notice.event.headline()}
        </button>
      }
      if notice.event.reason() is some(reason) { <small>{reason}</small> }
    </div>
  </li>
}
