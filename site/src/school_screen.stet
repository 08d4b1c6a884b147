// The head tutor's screen. For anyone else its queries are refused, and they get the error page.
import ../../src/people
import ../../src/sample
import ../../src/teams
import ../../src/wall
import ./layout { Shell }
import ./people_section { PeopleSection }
import ./sample_panel { ClearSample, LoadSample }
import ./teams_section { TeamsSection }
import ./wall_section { WallSection }

view SchoolScreen() at "/school" in Shell {
  live everyone = await Server.people.list()
  live all_teams = await Server.teams.list()
  live is_sample = await Server.sample.is_loaded()
  live wall_link = await Server.wall.link()

  <title>"School"</title>
  <h1>"School"</h1>
  if @is_sample { <ClearSample/> } else if @all_teams.is_empty() { <LoadSample/> }
  <TeamsSection all_teams={@all_teams}/>
  <WallSection link={@wall_link}/>
  <PeopleSection everyone={@everyone} all_teams={@all_teams}/>
}
