// Made-up customers, for trying the program.
import csv
import io
import random

const first_names: List<Text> = ["Ada", "Bo", "Carmen", "Dev", "Elif", "Femi", "Greta", "Hiro"]
const last_names: List<Text> = ["Abbott", "Brandt", "Chen", "Diallo", "Estrada", "Fox", "Gupta"]
const streets: List<Text> = ["Alder St", "Birch Ave", "Cedar Ln", "Dock Rd", "Elm St", "Ferry Way"]

pub data Options {
  households: Size = 100,  // how many households to make up
  seed: u64 = 1,           // the same seed gives the same customers
}

pub fn print(options: Options) {
  var rng = random.new(options.seed), rows = csv.Writer.for_programs(',', :lf), account = 0
  rows.write_row(["account", "name", "household", "address", "zip"])
  io.with_stdout(add => {
    add(rows.take_text())
    for household in 1..=options.households {
      family = pick(edit rng, last_names)
      address = "{rng.between(1, 999)} {pick(edit rng, streets)}"
      zip = rng.between(2100, 2199).zero_pad(5)
      for _ in 0..(if rng.chance(0.6) { 1 } else { rng.between(2, 4) }) {
        account += 1
        name = "{pick(edit rng, first_names)} {family}"
        rows.write_row(["A{account.zero_pad(6)}", name, "H{household.zero_pad(6)}", address, zip])
      }

      add(rows.take_text())
    }
  })
}

fn pick(edit rng: random.Rng, names: [Text]) -> Text {
  rng.choice(names) else panic("no list of names is empty")
}
