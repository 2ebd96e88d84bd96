// The index and the gazette as they're printed. They share no state with the sidebar, and are
// always on the page, so that the browser's own Print command gets them too.
import extra/data_table

import ../rules/gazette { Notice }
import ../rules/index
import ../state/desk
import ./street_index

pub view BackMatter() {
  <div class="back-matter">
    <h2>"Index"</h2>
    <WholeIndex/>
    <h2>"Gazette"</h2>
    <WholeGazette/>
  </div>
}

// data_table's own markup is a box that scrolls, so this takes only the rows from it.
view WholeIndex() {
  live entries = index.entries(desk.current, with_former_names: false)
  live table = data_table.table(
    @entries,
    entry => "{entry.street}",
    street_index.columns,
    default_sort: "name",
    is_paged: false,
  )

  <table>
    <thead>
      <tr>
        for column in street_index.columns key column.field { <th>{column.label}</th> }
      </tr>
    </thead>
    <tbody>
      for entry in @table.matching_rows() key entry.street {
        <tr><td>{entry.name}</td><td>{entry.squares}</td><td>"{entry.homes}"</td></tr>
      }
    </tbody>
  </table>
}

view WholeGazette() {
  live days = desk.current.notices.group_by(notice => notice.day)

  if @days.is_empty() { <p>"There's nothing to report yet."</p> }
  for day in @days.keys().reversed() { <Day day={day} notices={@days[day]}/> }
}

view Day(day: Int, notices: [Notice]) {
  <section>
    <h3>"Day {day}"</h3>
    for i, notice in notices key i {
      <p>
        {notice.event.headline()}
        if notice.event.reason() is some(reason) { <small>" {reason}"</small> }
      </p>
    }
  </section>
}
