// Who changed what, newest first.
import icons { Icon }
import ../../src/log { Line, Topic }
import ./layout { Shell }
import ./port_time

// With `stretch`, it has only the lines about the one that has that id.
view LogScreen(stretch: Text? = none, before: Text? = none) at "/log" in Shell {
  live page = await Server.log.lines(stretch, before)

  <title>"Log"</title>
  <main class="flow">
    <hgroup>
      <h1>"Log"</h1>
      <p>"Every change to the channel, its depths and the ships' calls. Nobody can edit it."</p>
    </hgroup>
    if @page.lines.is_empty() { <p class="empty">"Nothing has happened yet."</p> }
    <LogLines lines={@page.lines}/>
    <nav class="row">
      if before is not none or stretch is not none {
        <a href="/log">"The whole port's newest lines"</a>
      }
      if @page.next is some(next) {
        if stretch is some(id) {
          <a href="/log?stretch={id}&before={next}" class="end">"Older lines"</a>
        } else {
          <a href="/log?before={next}" class="end">"Older lines"</a>
        }
      }
    </nav>
  </main>
}

pub view LogLines(lines: [Line]) {
  <ul class="list log">
    for line in lines {
      <li>
        <TopicIcon topic={line.topic}/>
        <div>
          <p><strong>{line.person}</strong>" {line.text}"</p>
          if line.observed_at is some(at) {
            <small>"{time_label(line.topic)} {port_time.date_time(at)}"</small>
          }
        </div>
        <small class="muted">{port_time.date_time(line.at)}</small>
      </li>
    }
  </ul>
}

table time_label(topic: Topic) -> Str {
  :survey => "Measured"
  :call   => "Due"
  else    => "Noticed"
}

view TopicIcon(topic: Topic) {
  match topic {
    :channel => <Icon name={icons.git_fork} class="muted"/>
    :report => <Icon name={icons.flag} class="reduced"/>
    :survey => <Icon name={icons.ruler} class="success"/>
    :call => <Icon name={icons.ship} class="primary"/>
  }
}
