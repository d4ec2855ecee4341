// A forecast, as the page words it.
import ./forecast { Forecast, Unparted }
import ./names { hen_name, names_in }
import ./wording { signed_tenths }

pub const about_forecasts = "A forecast is the influence to expect of a brood, next to an average hen of the parents’ flock. Sisters will differ."

pub fn forecast_label(forecast: Forecast) -> Text {
  match forecast {
    :expected(tenths) => "Forecast {signed_tenths(tenths)}"
    :unknown(_) => "No forecast"
  }
}

fn excuse(unparted: Unparted, generation: Int) -> Text {
  others = names_in(generation, unparted.others)
  "{hen_name(generation, unparted.hen)} can’t be told apart from {others}."
}

// The `generation` is the parents'.
pub view Outlook(forecast: Forecast, generation: Int) {
  <span class="forecast">
    <b>{forecast_label(forecast)}</b>
    if forecast is :unknown(hens) { ". {hens.map(it => excuse(it, generation)).join(" ")}" }
  </span>
}
