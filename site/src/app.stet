import widgets/dialog { ConfirmDialog }
import widgets/toasts { ToastList }
import widgets/tooltips { Tooltips }
import ./art/drawing { Prints }
import ./state/editing
import ./state/weather
import ./views/calendar { Calendar }
import ./views/clothesline { Clothesline }
import ./views/day_editor { DayEditor }
import ./views/garden { Garden }
import ./views/garment_editor { GarmentEditor }
import ./views/lists { Lists }
import ./views/masthead { Masthead }
import ./views/suitcase { Suitcase }
import ./views/wind_bar { WindBar }

view Page() {
  <main>
    <Prints/>
    <Garden wind={weather.force}>
      <Masthead/>
      <div class="yard page-width">
        <Clothesline/>
        <div class="luggage"><Suitcase/></div>
      </div>
    </Garden>
    <WindBar/>
    <Calendar/>
    <Lists/>
    <Editor/>
    <ConfirmDialog/>
    <Tooltips/>
    <ToastList/>
  </main>
}

view Editor() {
  subject = editing.subject else return

  match subject {
    :new_garment => <GarmentEditor id={none} on.close={editing.close()}/>
    :garment(id) => <GarmentEditor key={id} id={id} on.close={editing.close()}/>
    :day(day) => <DayEditor
      key={day}
      day={day}
      on.go_to={editing.open(:day(value))}
      on.close={editing.close()}
    />
  }
}
