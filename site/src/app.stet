import ./toy { Toy }

view Page() {
  <div class="page dark">
    <header><h1>"The Spring That Keeps Descending"</h1></header>
    <main><div class="toy"><Toy/></div></main>
  </div>
}
