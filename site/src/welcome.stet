// What a visitor sees in place of any screen that needs an account.
import ../../share/fence { Pasture }
import ../../share/sheep { Sheep }
import ./meadow { Figure, Meadow }
import ./sign_in { SignInForm }

const cast: List<Figure> = [
  Figure { sheep: Sheep { id: "1", name: "Ada", color: 0 }, says: "After you." },
  Figure { sheep: Sheep { id: "2", name: "Ben", color: 1 }, says: "No, you." },
  Figure { sheep: Sheep { id: "3", name: "Cleo", color: 2 }, says: "All mine!", has_jumped: true },
  Figure { sheep: Sheep { id: "4", name: "Dev", color: 3 }, says: "I insist." },
]

pub view Welcome() {
  <main class="flow welcome">
    <div class="stack">
      <h1>"After You, Sheep"</h1>
      <p class="pitch">
        "There's clover on both sides of the fence. Secretly say how many friends must jump before you will, and then watch the stampede, or the standoff. "
        <a href="/how-to-play">"See how to play"</a>
      </p>
      <Meadow figures={cast} pasture={Pasture { near: 9, far: 20 }}/>
    </div>
    <SignInForm/>
  </main>
}
