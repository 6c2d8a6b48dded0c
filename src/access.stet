// Who may see and do what. Routes don't test the caller themselves.
part of state

import server/http { Staff }

pub const staff_role = 1

// The account that's made from the server's settings, which can also add and remove staff.
pub const admin_role = 2

// The only way for a route to reach the showroom's records, so a buyer's route can't show them.
pub fn State.showroom_for(self, _: Staff<Text>) -> edit Showroom { @showroom }
