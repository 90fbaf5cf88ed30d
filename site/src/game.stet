// The state of the game.
import router
import ./crust { Crust }
import ./lakes { LakeNumber }

pub var number: LakeNumber = number_in_address() else 1
pub live entry = lakes.entry(@number)
pub live lake = lakes.lake(@number)

pub var upwellings = @lake.start
pub live crust = Crust.over(@upwellings)

fn number_in_address() -> LakeNumber? { LakeNumber.of(try router.query("lake")?.to_int()) }
