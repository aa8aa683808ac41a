// Which site the player is looking at.
import ../rules/colony { landing_site }
import ../rules/sites { Site }

pub var site = landing_site

pub fn pick(picked: Site) { @site = picked }
