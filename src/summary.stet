// What the page is told about a thread, wherever it shows.
import ./access { Pass }
import ./account
import ./state { Post, State, Thread }

pub data SignedPost { text: Text, author: Text, language: Text?, at: Moment }

pub fn SignedPost.new(db: State, pass: Pass, post: Post) -> SignedPost {
  SignedPost {
    text: post.text,
    author: account.name_of(db, post.author_id),
    language: db.team.get((pass.manual_id, post.author_id)),
    at: post.at,
  }
}

pub data Summary { id: Text, phrase: Text, question: SignedPost, answer: SignedPost? }

pub fn Summary.new(db: State, pass: Pass, id: Str, thread: Thread) -> Summary {
  Summary {
    id,
    phrase: thread.question.phrase_text(),
    question: SignedPost(db, pass, thread.question.post),
    answer: thread.answers.last().map(post => SignedPost(db, pass, post)),
  }
}
