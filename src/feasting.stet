// The ports' feasts, as a player sees them and bakes for them.
import ./almanac { Port }
import ./feast
import ./flavor { Quality }
import ./layout { columns, row }
import ./names { capitalized }

pub fn listing() -> Text {
  var rows = List<List<Text>>()
  rows.push(row(["port", "heirlooms"]) + Quality.all.map(quality => "{quality.name}"))
  for port in Port.all {
    dish = feast.of(port)
    levels = Quality.all.map(quality => "{dish.loaf().level(quality)}")
    rows.push(row([capitalized(port.name), "{dish.first.name}, {dish.second.name}"]) + levels)
  }

  """
    The feast loaves, from north to south. Each takes one wild strain too.
    {columns(rows, [:left, :left, :right, :right, :right, :right, :right, :right])}
    """
}
