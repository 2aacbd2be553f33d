// Sets the scene for the tests that run the real main on a simulated machine.
import server/scenarios { main_host, write_file }
import ./main

// Plays the scene on a new machine, which has these rules in a file called `rules`.
pub fn with_rules(rules: [u8], scene: fn()) {
  scenarios.run(main.main, autostart: false, () => {
    write_file("rules", rules)
    scene()
  })
}

// Returns every file on the machine, by its path.
pub fn files() -> Map<Text, List<u8>> { main_host().edit_disk(disk => copy disk.files) }

pub fn has_folder(path: Str) -> Bool { main_host().edit_disk(disk => disk.is_folder(path)) }
