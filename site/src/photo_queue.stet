// Photos take turns to load. Over plain HTTP a browser has six connections to the server, among all
// of its tabs, and a decision would wait for as long as photos held them all.
import browser
import tab

// With two, a slow photo doesn't hold up the rest.
const at_once = 2

// The address of each image that has yet to load, and whether it's urgent. A photo that's drawn
// twice is here twice.
var queue = List<(Text, Bool)>()
var last_joined = Clock.now()
var is_giving_way = false

pub live is_loading = not @queue.is_empty()
live turns = first_addresses(@queue, if @is_giving_way { 0 } else { at_once })

fn first_addresses(entries: [(Text, Bool)], count: Size) -> Set<Text> {
  var addresses = Set<Text>()
  for (address, _) in entries {
    if addresses.size < count { _ = addresses.add(address) }
  }

  addresses
}

// Draw every saved photo with this. One that's `is_urgent` goes ahead of the rest.
pub view QueuedPhoto(address: Url, alt: Str = "", is_urgent: Bool = false) {
  <Image address={address} alt={alt} is_urgent={is_urgent} key={Str(address)}/>
}

// This joins the queue as it appears, so it needs its address as its key.
view Image(address: Url, alt: Str, is_urgent: Bool) {
  var is_finished = false
  live has_turn = @turns.has(Str(address))

  fn load(image: HTMLImageElement) {
    entry = (Text(Str(address)), is_urgent)
    @queue.insert(if is_urgent { 0 } else { @queue.size }, entry)
    @last_joined = Clock.now()
    on_exit(() => {
      _ = @queue.remove(@queue.find(entry) else panic("it joined the queue"))

      // A browser goes on loading an image that has left the page.
      if not @is_finished { image.remove_attribute("src") }
    })

    await until @is_finished
  }

  <img
    src={if @has_turn or @is_finished { address }}
    alt={alt}
    on.mount={await load(element)}
    on.load={@is_finished = true}
    on.error={@is_finished = true}
  />
}

// One tab loads photos at a time, until it has no more. It's the one that was last shown or given
// some, and any that's in sight outranks those that are hidden.
task take_turns_with_other_tabs {
  run while @is_loading
  restart on @last_joined, tab.visible

  rank = if tab.visible { Clock.now().ms() } else { -Clock.now().ms() }
  channel = BroadcastChannel("photos")
  on_exit(() => channel.close())
  channel.on_message(event => {
    if event.data?.as_text()?.to_int() is some(other) and other > rank { give_way() }
  })

  @is_giving_way = false
  loop {
    channel.post_message("{rank}")
    await sleep(1s)
  }
}

// This wears off by itself, since the other tab may be closed.
action give_way() {
  restart if running

  @is_giving_way = true
  await sleep(3s)
  @is_giving_way = false
}
