// The player's choices, which are kept in the browser.
import json { Json }
import storage

data Settings { has_sound: Bool = true, shows_forecast: Bool = true }
Settings is Json

live store = storage.slot("bell-curve-settings", Settings {})

pub live has_sound = @store.value.has_sound

// Without the forecast, the bins stay empty until the beads are released.
pub live shows_forecast = @store.value.shows_forecast

pub fn set_sound(is_on: Bool) { @store.change(settings => settings.has_sound = is_on) }

pub fn set_forecast(is_on: Bool) { @store.change(settings => settings.shows_forecast = is_on) }
