// Types into the built program, and checks what it draws.
//
// Keep this to starting, a key or two and quitting. Test whole screens with a ui.Session.
import ./program

fn main() {
  program.run([], (edit game) => {
    game.press("\r")
    game.wait_for("of 34 characters")
    game.press("r\r")
    game.wait_for("The mule is back")
    game.press("qy")
  })
}
