// The rules of the parade, for whoever wants to check them.

pub view About() {
  <footer class="about">
    <section>
      <h2>"The average walker"</h2>
      <p>
        "The mean is the town's total divided by its people, and the crimson walker is the first "
        "whose income reaches it. A few giants can lift it far above the middle walker. The "
        "economist Jan Pen thought of such an hour-long parade in 1971."
      </p>
    </section>
    <section>
      <h2>"Nobody is cut down to fit"</h2>
      <p>
        "Twice the income is always twice the shadow, and the mean's is about as tall as the houses. "
        "When a giant comes, the camera pulls back, even if it's held. End to end, the shadows make "
        "the Lorenz curve, which sags further the less equal a town is."
      </p>
    </section>
    <section>
      <h2>"What's left out"</h2>
      <p>
        "This is arithmetic, and not a forecast. Nobody here works more or less because of the tax, "
        "and it costs nothing to collect. The sample towns are made up."
      </p>
    </section>
  </footer>
}
