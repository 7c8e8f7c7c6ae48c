view Page() {
  <main class="flow"><h1>"The Clothesline of Outfits"</h1></main>
}
