// The choices that are kept in the browser from one visit to the next.
import json { Json }
import storage
import ./rivals { Crew }

pub type Percent = Int where 0 <= it <= 100

data Settings { volume: Percent = 85, shows_picture: Bool = false, crew: Crew = :wakeful }
Settings is Json

live saved = storage.slot("settings", Settings {})

pub live volume = @saved.value.volume
pub live shows_picture = @saved.value.shows_picture
pub live crew = @saved.value.crew

pub fn set_volume(percent: Percent) { @saved.change(it => it.volume = percent) }

pub fn show_picture(is_shown: Bool) { @saved.change(it => it.shows_picture = is_shown) }

pub fn set_crew(chosen: Crew) { @saved.change(it => it.crew = chosen) }
