// The choices that are kept in the browser from one visit to the next.
import json { Json }
import storage

pub type Percent = Int where 0 <= it <= 100

data Settings { volume: Percent = 85 }
Settings is Json

live saved = storage.slot("settings", Settings {})

pub live volume = @saved.value.volume

pub fn set_volume(percent: Percent) { @saved.change(it => it.volume = percent) }
