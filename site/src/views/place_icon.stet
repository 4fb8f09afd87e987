import icons { Icon }
import ../rules/places { Place }

pub view PlaceIcon(place: Place) {
  <Icon name={drawing(place)}/>
}

table drawing(place: Place) -> icons.Drawing {
  :home       => icons.house
  :office     => icons.building_2
  :depot      => icons.warehouse
  :pumps      => icons.factory
  :foods      => icons.wheat
  :waterworks => icons.droplets
  :hospital   => icons.hospital
  :school     => icons.school
  :market     => icons.shopping_cart
  :gym        => icons.dumbbell
  :cafe       => icons.coffee
  :gran       => icons.heart
  :own(_)     => icons.map_pin
}
