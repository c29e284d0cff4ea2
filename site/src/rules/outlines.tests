import ./races { Race, last_race }
import ./shapes { picture }

test "each silhouette is its race's outline" {
  number = each(1..=last_race)
  expect picture(silhouette(number)) == picture(Race(number).shape)
}
