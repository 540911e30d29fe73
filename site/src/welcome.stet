// What a visitor sees: what the app is, beside the form for signing in.
import ./sign_in { SignInForm }

pub view Welcome() {
  <main class="welcome">
    <div class="stack pitch">
      <Airfoil/>
      <h1>"Who Signed Your Hours"</h1>
      <p>
        "The wind tunnel's training log. Hand in your hours on a rig, have your supervisor sign them, and in time sign for others."
      </p>
    </div>
    <SignInForm/>
  </main>
}

// Smoke lines over a wing. The nearer a line is to the wing, the more it's bent.
view Airfoil() {
  <svg viewBox="0 0 440 190" aria-hidden="true">
    for (level, bend) in [(22, -12), (44, -21), (66, -30), (88, -39), (118, 6), (140, 4), (162, 2)]
        key level {
      <path
        class="smoke"
        d="M0 {level}C80 {level} 100 {level + bend} 180 {level + bend}S340 {level + 16} 440 {level + 18}"
      />
    }
    <path
      class="wing"
      d="M112 92C112 70 160 60 205 66S310 96 356 120C300 114 220 112 170 110S112 104 112 92Z"
    />
  </svg>
}
