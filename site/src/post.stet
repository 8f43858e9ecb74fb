// Something that someone wrote in a thread, under their name.
import avatar { Avatar }
import widgets/relative_time { RelativeTime }
import ../../src/summary { SignedPost }

pub view Post(post: SignedPost, verb: Str) {
  <div class="post">
    <Avatar name={post.author}/>
    <div>
      <p class="byline">
        <strong>{post.author}</strong>
        if post.language is some(language) { " ({language})" }
        " {verb} "
        <RelativeTime at={post.at} is_past={true}/>
      </p>
      <p class="words" dir="auto">{post.text}</p>
    </div>
  </div>
}
