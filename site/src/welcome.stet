// What a visitor sees: the idea in one picture, and the form to sign in.
import icons { Icon }
import ./sign_in { SignInForm }
import ./stages { Look, StageIcon }

pub view Welcome() {
  <main class="welcome">
    <div class="stack">
      <h1><Icon name={icons.layers}/>"Check Before You Cover"</h1>
      <p>
        "A job sheet for wheelchair van repairs. The floor doesn't go down until the mentor has seen the bolts."
      </p>
      <div class="strata" aria-hidden="true">
        <Stratum look={:held} title="Non-slip flooring"/>
        <Stratum look={:held} title="Subfloor"/>
        <div>
          <Stratum look={:to_inspect} title="Track bolts"/>
          <Stratum look={:approved} title="Ramp wiring"/>
        </div>
      </div>
    </div>
    <SignInForm/>
  </main>
}

view Stratum(look: Look, title: Str) {
  <p data-look={look.name}>
    <strong>{title}</strong>
    <span><StageIcon look={look}/>{look.label}</span>
  </p>
}
