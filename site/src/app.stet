import widgets/dialog { ConfirmDialog }
import widgets/tooltips { Tooltips }
import ./art/drawing { Prints }
import ./state/changes
import ./state/closet
import ./state/editing
import ./state/saving
import ./state/weather
import ./views/calendar { Calendar }
import ./views/clothesline { Clothesline }
import ./views/day_editor { DayEditor }
import ./views/garden { Garden }
import ./views/garment_editor { GarmentEditor, confirm_deletion }
import ./views/keeping { Keeping, SampleNote, confirm_loss }
import ./views/lists { Lists }
import ./views/masthead { Masthead }
import ./views/merge_menu { confirm_merging }
import ./views/message_list { MessageList }
import ./views/packing_for { confirm_labeling }
import ./views/suitcase { Suitcase }
import ./views/wind_bar { WindBar }

// Nothing is saved unless the saved closet was found readable, or she has agreed to replace it.
claim before Storage.set(_, _, _) {
  changes.sync_with_storage returned :readable or changes.confirm_replacement returned true
}

// No handler goes round changes.stet, and its history, to save.
claim never uses Storage.set except [changes.make, changes.undo, changes.redo]

// Nor round the one function that warns her when a save fails.
claim never uses Storage.set except [saving.save_or_warn]

// Another tab's closet is taken in only by the function that also ends Undo and Redo.
claim never uses saving.adopt_outside_save except [changes.sync_with_storage]

// A garment is deleted only after a yes about that garment in that closet, and her work is replaced
// only after a yes about that work.
claim before changes.delete(deleted, shown) { confirm_deletion(deleted, shown) returned true }

claim before changes.replace_with(_, shown) {
  closet.has_work_to_lose(shown) returned false or confirm_loss(seen: shown) returned true
}

// Many days are labeled only after a yes about those days and that occasion, in that closet.
claim before changes.label(chosen, given, shown) {
  confirm_labeling(chosen, given, shown) returned true
}

// Nothing is merged without a yes about those two garments, that way round, in that closet.
claim before changes.merge(first, second, shown) {
  confirm_merging(first, second, shown) returned true
}

view Page() {
  <main>
    <Prints/>
    <Garden wind={weather.force.share}>
      <Masthead/>
      <div class="yard page-width">
        <div class="note"><SampleNote/></div>
        <div class="lines"><Clothesline/></div>
        <div class="luggage"><Suitcase/></div>
      </div>
    </Garden>
    <WindBar/>
    <Calendar/>
    <Lists/>
    <footer class="afterword page-width"><Rules/><Keeping/></footer>
    <Editor/>
    <ConfirmDialog/>
    <Tooltips/>
    <MessageList/>
  </main>
}

view Rules() {
  <section aria-labelledby="rules-title">
    <h2 id="rules-title">"How it works"</h2>
    <ul>
      <li>"Red threads join each garment to those it's most often worn with."</li>
      <li>"A day is covered only while everything you wore that day remains."</li>
      <li>
        "Each gust takes the garment that loses the fewest covered days. In a tie, the least worn goes."
      </li>
      <li>"Pinned clothes never blow away. Choose any garment to pin it."</li>
      <li>"Turn the wind down, and they come back in exactly the reverse order."</li>
      <li>"Choose what you're packing for, and the wind counts only those days."</li>
      <li>"Change a pin or the diary, and the same number of gusts blows again from calm."</li>
    </ul>
  </section>
}

view Editor() {
  subject = editing.subject else return

  match subject {
    :new_garment => <GarmentEditor id={none} on.close={editing.close()}/>
    :garment(id) => <GarmentEditor key={id} id={id} on.close={editing.close()}/>
    :day(day) => <DayEditor
      key={day}
      day={day}
      on.go_to={editing.open(:day(value))}
      on.close={editing.close()}
    />
  }
}
