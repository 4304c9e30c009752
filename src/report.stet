// What hosts and tasters can both learn about a tasting.
import ./tasting { Tasting }

// Says how many cups each taster has scored, but not which or how.
pub fn progress(tasting: Tasting) -> List<Text> {
  tasting.tasters.map(taster => {
    table_name = tasting.sheets[taster.sheet].table_name
    "TASTER {taster.name} {table_name} {taster.scores.size}/{tasting.coffees.size}"
  })
}
