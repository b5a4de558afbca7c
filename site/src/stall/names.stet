import ../game
import ../rules/market { Customer }

const names: List<Text> = [
  "Afi", "Kafui", "Adjo", "Dédé", "Yawa", "Sika", "Abla", "Mawusi", "Essi", "Ama", "Ayélé", "Akou",
  "Elom",
]

pub fn name_of(customer: Customer) -> Text { names[(game.seed + customer.id) % names.size] }
