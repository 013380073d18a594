// What has happened lately, with the newest first.
import widgets/relative_time { RelativeTime }
import ../../src/news { News }

pub view NewsList(title: Str, news: List<News>, names_party: Bool) {
  if news.is_empty() { return }
  <section>
    <h2>{title}</h2>
    <ol class="news" tabindex="0" aria-label={title}>
      for item in news {
        <li>
          <p>{item.text}</p>
          <small>
            if names_party { "{item.party} · " }
            <RelativeTime at={item.at} is_past={true}/>
          </small>
        </li>
      }
    </ol>
  </section>
}
