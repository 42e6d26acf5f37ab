// What's known about a draft while its names are looked up.
part of layout

spec fn is_listed(place: Place, places: Map<Text, Given<Place>>) -> Bool {
  places.get(place.name) is some(given) and given.value == place
}

spec fn are_ends_listed(leg: Leg, places: Map<Text, Given<Place>>) -> Bool {
  is_listed(leg.first.place, places) and is_listed(leg.second.place, places)
}

// Whether each point's mirror image is there too.
spec fn has_all_images(places: Map<Text, Given<Place>>) -> Bool {
  every _, given in places { has_image(given.value, places) }
}

spec fn has_image(place: Place, places: Map<Text, Given<Place>>) -> Bool {
  every image: Place {
    if is_place_image(image, place) { is_listed(image, places) }
  }
}
