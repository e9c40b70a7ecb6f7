// The help desk's first screen: where the space stands, and what needs them.
import icons { Icon }
import widgets/relative_time { RelativeTime }
import ../../share/space
import ../../src/overview { News, Shortlist }
import ./folder_table { TrailChain }
import ./layout { Shell }
import ./parts { ListingButtons, PathText }
import ./space_chart { SpaceChart }
import ./timeline { Sentence }

view OverviewScreen() at "/overview" in Shell {
  live survey = await Server.overview.get()
  live whole = space_chart.whole(@survey.totals)
  live freed = @survey.totals.released.megabytes - @survey.to_delete.megabytes

  <title>"Overview"</title>
  <header>
    <hgroup>
      <h1>"Overview"</h1>
      <p>
        "{@whole.folders.with_noun("folder", "folders")}, {space.rounded(@whole.megabytes)} in all"
        if @freed > 0 { ". Deleting has freed {space.rounded(@freed)} so far." }
      </p>
    </hgroup>
    <ListingButtons/>
  </header>
  if @whole.folders == 0 {
    <div class="empty">
      <Icon name={icons.folder_search}/>
      <p>
        "No folders have been listed yet. List one, and its last known user will be asked about it."
      </p>
    </div>
  } else {
    <SpaceChart totals={@survey.totals}/>
    <div class="columns">
      <section id="orphans">
        <h2>"Out of people to ask"</h2>
        <Folders
          list={@survey.orphans}
          all="/folders?filter=status:orphaned"
          empty="No trail has reached a dead end."
        />
      </section>
      <section id="to-delete">
        <h2>"Ready to delete"</h2>
        <Folders
          list={@survey.to_delete}
          all="/folders?filter=status:released,on_disk:yes"
          empty="No released folder is still on the disk."
        />
      </section>
    </div>
    <section id="news">
      <h2>"Latest on the trails"</h2>
      if @survey.news.is_empty() { <p class="muted">"Nobody has answered yet."</p> }
      <ul class="list">
        for news in @survey.news { <NewsRow news={news}/> }
      </ul>
    </section>
  }
}

view Folders(list: Shortlist, all: Href, empty: Str) {
  if list.count == 0 {
    <p class="muted">{empty}</p>
  } else {
    <ul class="list">
      for folder in list.largest {
        <li>
          <div>
            <a href="/folders/{folder.id}"><PathText path={folder.path}/></a>
            <small><TrailChain folder={folder}/></small>
          </div>
          <span class="number">{space.rounded(folder.megabytes)}</span>
        </li>
      }
    </ul>
    <p>
      <a href={all}>
        "See all: {list.count.with_noun("folder", "folders")}, {space.rounded(list.megabytes)}"
      </a>
    </p>
  }
}

view NewsRow(news: News) {
  <li>
    <div>
      <span><Sentence step={news.step}/></span>
      <small><a href="/folders/{news.id}"><PathText path={news.path}/></a></small>
    </div>
    <RelativeTime class="muted" at={news.step.at} is_past={true}/>
  </li>
}
