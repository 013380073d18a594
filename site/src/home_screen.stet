// The first screen, which depends on who is signed in.
import ../../src/account
import ../../src/places
import ./caterers_desk { CaterersDesk }
import ./layout { Shell }
import ./my_places { MyPlaces }

view HomeScreen() at "/" in Shell {
  live me = await Server.account.me()
  live mine = await Server.places.mine()

  if @me.is_listed {
    <MyPlaces mine={@mine}/>
  } else if @me.is_caterer {
    <CaterersDesk/>
  } else {
    <h1>"You've asked to join"</h1>
    <p class="empty">"Your places will show here once the caterer has put you on the list."</p>
  }
}
