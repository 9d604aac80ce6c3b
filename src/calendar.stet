// Visits, checklists and deadlines go by the county's days, which don't begin when UTC's do.
import settings
import time { Date }
import tzdata
import zone { Zone }

pub fn zone_from_settings() -> Zone {
  settings.parsed("TIME_ZONE", name => tzdata.load(name), "a zone such as America/Chicago")
    else Zone.new_utc()
}

pub fn today() -> Date { settings.Given<Zone>.get().to_local(Clock.now()).date }
