test next_purpose {
  :start, :running, false           => :poll
  :retry, :running, true            => :poll
  :start, :nothing, false           => :retry
  :late_start, :nothing, true       => :retry
  :poll, :nothing, false            => :retry
  :deletion, :nothing, false        => :deletion
  :start, :rate_limited, false      => :start
  :start, :rate_limited, true       => :late_start
  :late_start, :rate_limited, true  => :late_start
  :late_start, :rate_limited, false => :start
  :poll, :rate_limited, true        => :poll
  :retry, :rate_limited, true       => :retry
  :deletion, :rate_limited, true    => :deletion
}
