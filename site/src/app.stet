// A plant care diary that learns how long each pot takes to dry.
import widgets/dialog
import widgets/tabs
import widgets/toasts
import widgets/tooltips
import ./store
import ./views/drying_times { DryingTimes }
import ./views/pot_sheet { PotSheet }
import ./views/round { Round }
import ./views/shelves { Shelves }
import ./views/trip_planner { TripPlanner }

table Screen | label: Str {
  shelves    | "Shelves"
  times      | "Drying times"
  trip       | "Trip"
}

view Page() {
  var screen = Screen.shelves
  var open_pot: Int? = none

  <main class="page">
    <header class="masthead">
      <hgroup>
        <h1>"Watering Diary"</h1><p>"Feel the soil and tap the pot. It learns the rest."</p>
      </hgroup>
      <tabs.Tabs
        id="screens"
        class="screens"
        aria-label="Screens"
        items={Screen.all}
        selected={@screen}
        on.select={@screen = value}
      >
        view label(one) { {one.label} }
      </tabs.Tabs>
    </header>
    if store.is_unreadable {
      <p class="alert danger" role="alert">
        "The diary that's saved in this browser couldn't be read, so this is the example."
      </p>
    }
    <tabs.Panel id="screens">
      match @screen {
        :shelves => <div class="with-sidebar">
          <Round on.open={@open_pot = value}/>
          <div class="stack"><Shelves on.open={@open_pot = value}/></div>
        </div>
        :times => <DryingTimes on.open={@open_pot = value}/>
        :trip => <TripPlanner on.open={@open_pot = value}/>
      }
    </tabs.Panel>
  </main>
  if store.forecasts.first_where(it => it.pot.id == @open_pot) is some(forecast) {
    <PotSheet key={forecast.pot.id} forecast={forecast} on.close={@open_pot = none}/>
  }
  <dialog.ConfirmDialog/>
  <toasts.ToastList/>
  <tooltips.Tooltips/>
}
