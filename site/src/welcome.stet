// What a visitor sees: what the board is for, and the way in.
import ../../share/inches { Inches }
import ../../share/lumber { Dimensions, Plank, Top }
import ./drawings { SetDrawing }
import ./sign_in { SignInForm }

fn sized(length: Int, width: Int) -> Dimensions {
  Dimensions { length: Inches(length * 16), width: Inches(width * 16), thickness: Inches(32) }
}

const pictured_top = Top { title: "A cherry table", wood: :cherry, size: sized(84, 42) }

const pictured_set: List<Plank> = [
  Plank { number: 4, size: sized(94, 13), price: 120 },
  Plank { number: 3, size: sized(96, 12), price: 110 },
  Plank { number: 5, size: sized(92, 11), price: 100 },
  Plank { number: 2, size: sized(90, 10), price: 90 },
]

pub view Welcome() {
  <main class="welcome">
    <div class="stack">
      <h1>"Boards for One Tabletop"</h1>
      <p>
        "The shop posts the tops it has to build, and sawyers list their planks. The board finds each log that can make a whole top, so the grain matches from edge to edge."
      </p>
      <div class="wide-only"><SetDrawing top={pictured_top} set={pictured_set}/></div>
    </div>
    <SignInForm/>
  </main>
}
