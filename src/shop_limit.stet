// The most waste that the shop accepts, however much a carcass's own limit allows.
import ./amounts { WasteLimit }
import ./stamp { Stamp }

// `set` is the last change, and is none until there has been one.
pub data ShopLimit { max_waste_percent: WasteLimit = 100, set: Stamp? = none }
