import widgets/toasts
import widgets/tooltips
import ./controls { DialPanel, Names }
import ./grower { BackgroundGrower, Grower }
import ./how_to { HowTo }
import ./print_buttons { PrintClassButton }
import ./printout { Printout }
import ./window { ClassWindow }
import ./workbench { Workbench }

with Grower = BackgroundGrower {}

view Page() {
  <main class="dark">
    <div class="studio">
      <hgroup>
        <h1>"Names in Paper Snowflakes"</h1>
        <p>"A different one for every child. Each stays in one piece when it’s cut."</p>
      </hgroup>
      <section class="panel" aria-label="Names and dials">
        <Names/>
        <DialPanel/>
        <PrintClassButton/>
      </section>
      <Workbench/>
    </div>
    <ClassWindow/>
    <HowTo/>
    <toasts.ToastList/>
    <tooltips.Tooltips/>
  </main>
  <Printout/>
}
