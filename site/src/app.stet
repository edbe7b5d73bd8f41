import ./commands
import ./panel { Brief, Controls, Report }
import ./toy { Toy }

view Page() {
  <div class="page dark" on.keydown={commands.press(event)}>
    <header><h1>"The Spring That Keeps Descending"</h1></header>
    <main>
      <Brief/>
      <Toy/>
      <Report/>
      <Controls/>
    </main>
  </div>
}
