// Plans to print, as the page saves them.
import { readFileSync } from "node:fs";

// A script can't import the page's tables, so it reads this copy. site/src/examples.tests fails if
// the two differ.
const page = JSON.parse(readFileSync(new URL("from_the_page.json", import.meta.url), "utf8"));

export const { products, surfaces, dirt, hotel_kit: hotelKit } = page;

export const hotelWith = (cart) => ({ site: page.hotel, cart });

// `beside` names other surfaces in the room.
export const spot = (name, surface, dirt = [], beside = []) => ({ name, surface, dirt, beside });

// `rooms` has each room's surfaces, under its name.
export function planOf(name, rooms, cart) {
  const saved = Object.entries(rooms).map(([name, spots], at) => ({
    id: at + 1,
    name,
    spots: spots.map(({ beside, ...rest }, place) => ({
      id: place + 1,
      ...rest,
      adjoins: beside.map((other) => spots.findIndex(({ name }) => name === other) + 1),
    })),
  }));
  return { site: { name, rooms: saved }, cart };
}

// A typical room's surfaces, for `planOf`. `newNames` can rename some, under their usual names.
export function typical(room, newNames = {}) {
  const { spots } = [...page.hotel.rooms, ...page.other_rooms].find(({ name }) => name === room);
  const names = new Map(spots.map(({ id, name }) => [id, newNames[name] ?? name]));
  return spots.map((each) => spot(names.get(each.id), each.surface, each.dirt, each.adjoins?.map((id) => names.get(id))));
}
