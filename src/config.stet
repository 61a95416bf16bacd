// The operator's settings, as they're written in the config file.
import json { Json }
import settings
import ./alarm { Threshold }
import ./recorder { Milliseconds }

pub data Config is Json {
  before_ms: Milliseconds = 10_000,
  after_ms: Milliseconds = 5_000,
  sample_every_ms: Milliseconds = 10_000,
  memory: SizeText = "256M",
  disk: SizeText = "10G",
  channels: Channels,
}

type Channels = List<Channel>
  where it.size > 0 and Set.of(it.map(channel => channel.name)).size == it.size,
    "needs at least one channel, each with its own name"

pub data Channel {
  name: Name,
  thresholds: List<Threshold> = [],
  silence_ms: Milliseconds? = 5_000,  // none for a sensor that only reports changes
}

// A channel's or a build's name, which goes into the protocol's lines and the CSV files as it is.
pub type Name = Text
  where it.size > 0 and it.bytes.all(byte => name_bytes.has(byte)),
    "must be made of letters, digits, '.', '-' and '_'"

const name_bytes = ascii_set_where(c => c is 'a'..='z' | 'A'..='Z' | '0'..='9' | '.' | '-' | '_')

type SizeText = Text where parse_size(it) is not none, "must be a size, such as \"256M\""

fn parse_size(text: Str) -> Size? { Size.of(try settings.SizeBase.binary.parse_size(text)) }

fn bytes_in(size: SizeText) -> Size { parse_size(size) else panic("a SizeText is a size") }

pub fn Config.memory_bytes(self) -> Size { bytes_in(@memory) }
pub fn Config.disk_bytes(self) -> Size { bytes_in(@disk) }
pub fn Config.channel_names(self) -> List<Text> { @channels.map(channel => channel.name) }
