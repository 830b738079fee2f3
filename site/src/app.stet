// A calculator of how many doubtful questions to attempt, in an exam with negative marking.
import site
import ./views/verdict { Verdict }

// The built page works from any folder of any host.
const config = site.Config { base: "./" }

view Page() {
  <div class="page">
    <header class="masthead">
      <div class="options" aria-hidden="true">
        <span>"a"</span><span class="filled">"?"</span><span>"c"</span><span>"d"</span>
      </div>
      <hgroup>
        <h1>"Is guessing worth it?"</h1>
        <p>
          "How many doubtful questions to attempt under negative marking, for your best chance of clearing the cutoff."
        </p>
      </hgroup>
    </header>
    <main>
      <div class="results">
        <Verdict/>
      </div>
    </main>
  </div>
}
