// A plant care diary that learns how long each pot takes to dry.
import icons { Icon }
import site
import widgets/dialog
import widgets/tabs
import widgets/toasts
import widgets/tooltips
import ./backups
import ./rules/diary
import ./rules/entering
import ./rules/example
import ./rules/welcome
import ./store
import ./views/drying_times { DryingTimes }
import ./views/pot_sheet { PotSheet }
import ./views/todays_list { TodaysList }
import ./views/settings { Settings }
import ./views/shelves { Shelves }
import ./views/trip_planner { TripPlanner }
import ./views/welcome_back { WelcomeBack }

// This lets the page be served from any folder.
const config = site.Config { base: "./" }

// Neither a backup nor a fresh start replaces the diary without a yes.
claim before store.replace(_) { dialog.confirm returned true }

// Nor is a plant removed or an entry deleted without one, or undone unless Undo was pressed.
claim before diary.Diary.remove_pot(_, _) { dialog.confirm returned true }
claim before diary.Diary.erase(_, _, _) { dialog.confirm returned true }
claim before diary.Diary.undo(_, _, _) { toasts.show_with_button returned true }
claim before diary.Diary.undo_insertion(_, _, _) { toasts.show_with_button returned true }

// No check can get around marks.stet. A “Welcome back” list adds only waterings.
claim never uses diary.Diary.record except [entering.record, welcome.answer, example.diary_until]
claim never uses diary.Diary.insert except [entering.record]

// A trip that's under way is never forgotten, or replaced by another, without a yes.
claim before diary.Diary.set_trip(home, next, today) {
  if home.trip is some(was) and was.leaves < today < was.returns and next?.leaves != was.leaves {
    dialog.confirm returned true
  }
}

table Screen | label: Str {
  shelves    | "Shelves"
  times      | "Drying times"
  trip       | "Trip"
}

view Page() {
  var screen = Screen.shelves
  var open_pot: Int? = none
  live shows_pot = not store.is_unreadable and store.home.pots.any(pot => pot.id == @open_pot)

  // Otherwise the panel would open by itself if a backup brought the pot back.
  task forget_a_pot_that_has_gone {
    run while @open_pot is not none and not @shows_pot

    @open_pot = none
  }

  <main class="page">
    <Masthead screen={edit @screen}/>
    <Banner/>
    if not store.is_unreadable {
      <tabs.Panel id="screens" class="screen">
        match @screen {
          :shelves => <div class="with-sidebar">
            <div class="stack" tabindex="-1">
              for list in store.welcomes { <WelcomeBack list={list}/> }
              <TodaysList on.open={@open_pot = value}/>
            </div>
            <div class="stack"><Shelves on.open={@open_pot = value}/></div>
          </div>
          :times => <DryingTimes on.open={@open_pot = value}/>
          :trip => <TripPlanner on.open={@open_pot = value} on.back={@screen = :shelves}/>
        }
      </tabs.Panel>
    }
  </main>
  if @shows_pot and store.forecasts.first_where(it => it.pot.id == @open_pot) is some(forecast) {
    <PotSheet key={forecast.pot.id} forecast={forecast} on.close={@open_pot = none}/>
  }
  <dialog.ConfirmDialog/>
  <toasts.ToastList/>
  <tooltips.Tooltips/>
}

view Masthead(edit screen: Screen) {
  var shows_settings = false

  <header class="masthead">
    <hgroup>
      <h1>"Watering Diary"</h1><p>"Feel the soil and tap the pot. It learns the rest."</p>
    </hgroup>
    <tabs.Tabs
      id="screens"
      class="screens"
      aria-label="Screens"
      items={Screen.all}
      selected={@screen}
      on.select={@screen = value}
    >
      view label(one) { {one.label} }
    </tabs.Tabs>
    <button
      class="ghost icon"
      aria-label="Help and settings"
      data-tip="Help and settings"
      on.click={@shows_settings = true}
    >
      <Icon name={icons.settings}/>
    </button>
  </header>
  if @shows_settings { <Settings on.close={@shows_settings = false}/> }
}

view Banner() {
  if store.is_unreadable {
    <p class="alert danger" role="alert">
      "The diary that's saved in this browser couldn't be read. In the settings, you can download it as it is, restore a backup or start over."
    </p>
  }
  if store.has_save_failed {
    <p class="alert danger" role="alert">
      "This browser couldn't save your latest changes. Download a backup in the settings before you leave."
    </p>
  }
  if store.home.is_example and not store.is_unreadable {
    <div class="example">
      <p>"These are example plants, with a year of checks behind them. Tap one to try it."</p>
      <button class="ghost small" on.click={store.change(home => home.is_example = false)}>
        "Keep them"
      </button>
      <button class="primary small" on.click={backups.start_afresh()}>"Start my own"</button>
    </div>
  }
}
