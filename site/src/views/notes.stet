// What someone should know before they rely on the figures.
pub view Notes() {
  <footer class="notes">
    <section>
      <h2>"Why rank by surge?"</h2>
      <p>
        "A storm’s highest water is partly luck: spring tide or neap, high water or low. Surge takes the tide’s height out of it. A short storm at low water can still slip between two tides, so look at its remainder too."
      </p>
    </section>
    <section>
      <h2>"What feeds the fit?"</h2>
      <p>
        "Only real readings outside the marked storms. Gaps are never filled in. With one tide, a rising sea and the 18.6-year swing of the tides stay in the remainder. Year by year, each full year has its own tide and mean, which may step on 1 July."
      </p>
    </section>
    <section>
      <h2>"How rough is a what-if?"</h2>
      <p>
        "It adds the same remainder to another tide. In a shallow sea the two affect each other, and wind usually raises less water at high tide than at low, so the worst timing tends to be overstated. It’s no forecast."
      </p>
    </section>
  </footer>
}
