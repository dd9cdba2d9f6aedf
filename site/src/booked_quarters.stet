// Tells staff how many sandwiches they've promised in each quarter hour.
import icons { Icon }
import ../../src/hours { Day }
import ../../src/kitchen { BookedQuarter }
import ./wording { deli_time }

pub view BookedQuarters(quarters: List<BookedQuarter>, day: Day?) {
  <div class="booked row">
    <strong id="booked">"Sandwiches booked"</strong>
    <ul class="row" aria-labelledby="booked">
      for quarter in quarters key quarter.ends_at.ms() {
        is_over = quarter.sandwiches > quarter.pace
        <li class="badge" class.danger={is_over}>
          if is_over {
            <span role="img" aria-label="Over the pace"><Icon name={icons.triangle_alert}/></span>
          }
          "{deli_time(quarter.ends_at, day)}: {quarter.sandwiches} of {quarter.pace}"
        </li>
      }
    </ul>
  </div>
}
