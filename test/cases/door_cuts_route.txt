No layout: the routes make no closed circuit that avoids the forbidden areas.
