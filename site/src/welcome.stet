// What a visitor sees first.
import icons { Icon }
import ./sign_in { SignInForm }

// Each figure's place across the picture, and its height. The back row comes first.
const figures: List<(Int, Int)> = [
  (60, 88), (104, 100), (150, 92), (196, 102), (240, 86), (82, 54), (128, 64), (174, 44), (218, 58),
]

pub view Welcome() {
  <main class="welcome">
    <div class="stage dark">
      <h1 class="row"><Icon name={icons.aperture}/>"Who Stands In Next"</h1>
      <p>
        "List your family and the photographs that you want. On the day, you and your photographer "
        "see who steps in, who steps out and who can go home."
      </p>
      <svg class="portrait" viewBox="0 0 300 110" aria-hidden="true">
        for (x, height) in figures key x {
          <g>
            <rect x={x - 19} y={138 - height} width="38" height={height} rx="17"/>
            <circle cx={x} cy={124 - height} r="12"/>
          </g>
        }
      </svg>
    </div>
    <SignInForm/>
  </main>
}
