// The whole week, in which one adult's bad nights may be made up for by their good ones.
import ./evenings { Evenings }

pub view OurWeek() {
  <section id="week" aria-labelledby="week-title">
    <header>
      <hgroup>
        <h2 id="week-title">"Our week"</h2>
        <p>
          "Each evening follows its plan. On someone’s own night, they’re on duty whenever they’re "
          "at home."
        </p>
      </hgroup>
    </header>
    <Evenings/>
  </section>
}
