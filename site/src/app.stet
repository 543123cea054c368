import widgets/dialog
import widgets/toasts
import widgets/tooltips
import ./state/matches
import ./state/peel
import ./state/saving
import ./state/sorting
import ./views/controls { Controls }
import ./views/entry { Entry }
import ./views/link_table { LinkTable }
import ./views/log { LogPanel }
import ./views/masthead { Masthead }
import ./views/match_menu
import ./views/pitch { Pitch }
import ./views/save_warning { SaveWarning }
import ./views/shape_report { ShapeReport }
import ./views/shape_rows { ShapeRows }
import ./views/signature { Signature }
import ./views/sky { Sky }

// No handler deletes a match unless the coach has said yes to deleting that very match.
claim before matches.apply_to(id, change) {
  change is not :delete or any match_menu.confirm_deletion(asked) returned true { asked.id == id }
}

view Page() {
  if saving.has_failed { <SaveWarning/> }
  <main class="dark">
    <Masthead/>
    <Entry/>
    <section class="stage" aria-label="Pitch"><Pitch/><Controls/></section>
    <section class="panel findings" aria-label="Findings" on.scroll={peel.aim_again()}>
      if sorting.chosen_row is some(row) {
        <ShapeReport row={row}/>
      } else if peel.shows_rows {
        <ShapeRows/>
      } else {
        <Signature/>
        <LinkTable/>
      }
    </section>
    <LogPanel/>
    <Sky/>
    <dialog.ConfirmDialog/>
    <toasts.ToastList/>
    <tooltips.Tooltips/>
  </main>
}
