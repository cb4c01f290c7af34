import ./controls { DialPanel, Names }
import ./window { ClassWindow }
import ./workbench { Workbench }

view Page() {
  <main class="dark">
    <div class="studio">
      <hgroup>
        <h1>"Names in Paper Snowflakes"</h1>
        <p>"A different one for every child. Each stays in one piece when it’s cut."</p>
      </hgroup>
      <section class="panel" aria-label="Names and dials">
        <Names/>
        <DialPanel/>
      </section>
      <Workbench/>
    </div>
    <ClassWindow/>
  </main>
}
