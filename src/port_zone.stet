// The port's one time zone, which the setting TIME_ZONE names.
import settings
import settings { Given }
import tzdata
import server/backend { User }

// `tzif` has the zone's changes of the clocks. The page goes by those, since a device's own may be
// out of date.
pub data PortZone { name: Text, tzif: List<u8> }

pub fn from_settings() -> PortZone {
  name = "{settings.text("TIME_ZONE") else "UTC"}"
  tzif = tzdata.tzif(name) else fail settings.invalid(
    "TIME_ZONE",
    "isn't a known time zone. Give a name such as Europe/Berlin.",
  )

  PortZone { name, tzif }
}

export query get(_user: User) -> PortZone {
  given = Given<PortZone>.get()
  PortZone { name: given.name, tzif: given.tzif }
}
