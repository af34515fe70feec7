// Plans to print, as the page saves them.

export const products = `daybreak long_haul odd_job suds skylark pixel_mist lemon_drop scale_hammer
  rinse_cycle soft_tide quarry old_master white_flag night_watch fizz quick_dry spore_war short_order
  blast_furnace elbow_grease slow_soak orange_peel cold_snap brass_band mirror_finish red_herring
  heartwood beeline deep_pile spot_check saddler clean_slate`.split(/\s+/);

// `beside` names other surfaces in the room.
export const spot = (name, surface, dirt = [], beside = []) => ({ name, surface, dirt, beside });

// `rooms` has each room's surfaces, under its name.
export function planOf(name, rooms, cart) {
  const saved = Object.entries(rooms).map(([name, spots], at) => ({
    id: at + 1,
    name,
    spots: spots.map(({ beside, ...rest }, place) => ({
      id: place + 1,
      ...rest,
      adjoins: beside.map((other) => spots.findIndex(({ name }) => name === other) + 1),
    })),
  }));
  return { site: { name, rooms: saved }, cart };
}

const marbleBathroom = [
  spot("Taps", "chrome", ["limescale", "fingerprints"], ["Vanity"]),
  spot("Vanity", "marble", ["soap_scum"]),
  spot("Mirror", "glass", ["fingerprints"], ["Vanity"]),
  spot("Toilet", "porcelain", ["limescale", "germs"]),
  spot("Shower joints", "grout", ["mold"]),
];

export const lobby = (floor = "Floor") => [
  spot(floor, "terrazzo", ["dust", "mud", "scuffs"]),
  spot("Front doors", "glass", ["fingerprints"], [floor, "Kick plates"]),
  spot("Kick plates", "brass", ["tarnish"], [floor]),
  spot("Front desk", "wood", ["dust", "fingerprints"]),
];

export const kitchen = [
  spot("Worktops", "steel", ["grease", "germs"], ["Range"]),
  spot("Range", "steel", ["grease", "burnt_food"], ["Hood"]),
  spot("Hood", "aluminum", ["grease"]),
  spot("Sink", "steel", ["limescale"], ["Worktops"]),
  spot("Floor", "tile", ["mud", "grease"]),
];

export const lounge = [
  spot("Carpet", "carpet", ["mud", "drinks"]),
  spot("Sofas", "upholstery", ["drinks"], ["Carpet"]),
  spot("Bar top", "granite", ["drinks", "germs"], ["Paneling"]),
  spot("Paneling", "wood", ["dust"]),
];

export const office = [
  spot("Desks", "laminate", ["dust", "drinks", "germs"], ["Monitors"]),
  spot("Monitors", "screen", ["dust", "fingerprints"]),
  spot("Chairs", "leather", ["dust"]),
  spot("Carpet", "carpet", ["mud", "drinks"]),
];

export const classroom = [
  spot("Desks", "laminate", ["germs", "gum"]),
  spot("Floor", "linoleum", ["mud", "scuffs", "gum"], ["Walls"]),
  spot("Walls", "paint", ["fingerprints", "scuffs"]),
  spot("Smartboard", "screen", ["fingerprints"], ["Walls"]),
];

export const hotelWith = (cart) =>
  planOf("Harbor House Hotel", { "Marble bathroom": marbleBathroom, Lobby: lobby(), Kitchen: kitchen, Lounge: lounge }, cart);
