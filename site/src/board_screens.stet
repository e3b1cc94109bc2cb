// The board, which shows one round.
import icons { Icon }
import ./layout { Shell }

view LatestBoard() at "/" in Shell {
  <div class="empty">
    <Icon name={icons.radar}/>
    <h1>"No round has been opened yet"</h1>
    <p>"Start by " <a href="/parts">"listing the parts"</a> " that your calls go through."</p>
  </div>
}
